ok lamp_lights
ok chime_sounds
ok low_battery
pass lamp_lights 1 released at=400ms trigger=100ms deadline=150ms response=130ms spare=20ms | switch=released lamp=off
fail lamp_lights 2 missed at=1050ms trigger=1000ms deadline=1050ms | switch=pressed lamp=off
undecided chime_sounds 1 holding at=3000ms trigger=2000ms deadline=2100ms response=2100ms spare=0ms | door=open speed=7.5 chime=on
requirement lamp_lights failed pass=1 fail=1 undecided=0 least_spare=20ms
requirement chime_sounds undecided pass=0 fail=0 undecided=1 least_spare=0ms
requirement low_battery unexercised
done passed=0 failed=1 undecided=1 unexercised=1
