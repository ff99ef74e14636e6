# resampler

A Stet package that lets a sampler play one recorded note across the keyboard.
