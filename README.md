# The Drifting Districts

A game about a city built on rafts, served over TCP to any line-by-line client.

    stet build
    tmp/main --listen 127.0.0.1:7000 --data data
