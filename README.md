# Loom in Slow Motion

Works out a loom's threading and pedal sequence from a cloth pattern, and animates the weaving.
