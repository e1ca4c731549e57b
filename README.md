# Guess the Failing Drives

A training game about when to replace disks, played over TCP with a plain line client.

    stet build
    tmp/main --listen 127.0.0.1:7070
