# Timing rules over signals

A TCP server that checks the signals that a test bench streams against timed requirements.

    stet build
    tmp/main --listen 127.0.0.1:9000
