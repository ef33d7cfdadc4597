# Paper Doll Treaty

A TCP server for a duel over chains of paper dolls. SPEC.md describes it.

    stet build
    tmp/main --listen 127.0.0.1:9000
