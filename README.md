# Window handoff server
A TCP server that cuts timestamped readings into windows. SPEC.md says what it's for.

    stet build
    tmp/main --listen 127.0.0.1:7000 --size 1m
