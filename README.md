# Rated lobby

A TCP game lobby that matches players by rating, and holds their seats while they reconnect.

    stet build
    tmp/main --listen 127.0.0.1:7000
