rule lamp_lights: when switch == 1 for 20ms then lamp == on within 50ms unless ignition == off

at 0ms switch=0 lamp=off ignition=on
at 100ms switch=1
at 101ms switch=0  # a bounce
at 103ms switch=1
at 150ms lamp=on
at 400ms switch=0 lamp=off
at 500ms switch=1
at 540ms ignition=off
end 1s
