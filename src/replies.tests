expect offset_text(Offset { up: -5, right: 120 }) == "-0.5,12.0"
