recording,length_ms
dag1.wav,40000
omtag.wav,9000
