# Code Structure Read Aloud

An editor server that describes and navigates half-written code by its structure, in short answers that are meant to be spoken.

    stet build
    tmp/main --listen 127.0.0.1:7000
