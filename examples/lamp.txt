rule lamp_lights: when switch == pressed then lamp == on within 50ms until switch == released
rule chime_sounds: when door == open and speed > 5 then chime == on within 100ms for 2s
rule low_battery: when volts < 9 then warning == on within 1s

at 0ms switch=released lamp=off door=shut speed=0 chime=off volts=12.6 warning=off
at 100ms switch=pressed
at 130ms lamp=on
at 400ms switch=released lamp=off
at 1s switch=pressed
at 1051ms lamp=on
at 2s speed=7.5 door=open
at 2.1s chime=on
end 3s
