ok lamp_lights
pass lamp_lights 1 responded at=150ms trigger=123ms deadline=173ms response=150ms spare=23ms | switch=1 lamp=on ignition=on
cancelled lamp_lights 2 excused at=540ms trigger=520ms deadline=570ms | switch=1 lamp=off ignition=off
requirement lamp_lights passed pass=1 fail=0 undecided=0 cancelled=1 least_spare=23ms
done passed=1 failed=0 undecided=0 unexercised=0
