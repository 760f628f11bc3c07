# Track tamping machine

A TCP server that plays a railway tamper on a made-up line. So far it only measures: `MEASURE first last` gives each tie's position and bump.
