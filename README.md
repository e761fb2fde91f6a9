# Roadside message sign

A simulated electronic sign, which scheduling software drives over TCP.
