sentence,take,recording,start_ms,end_ms,status
k1,1,dag1.wav,500,2300,approved
k1-1,1,dag1.wav,2300,5750,approved
k1-2,1,dag1.wav,5750,10020,approved
n1,1,dag1.wav,10020,14400,approved
k1-3,1,dag1.wav,14400,16905,approved
k2,1,dag1.wav,18000,19200,approved
k2-1,1,dag1.wav,19200,22000,approved
k2a,1,dag1.wav,22000,23350,approved
k2-2,1,dag1.wav,23350,25000,rejected
k2-2,2,dag1.wav,26000,29125,approved
n2,1,dag1.wav,29125,32600,approved
k2-1,2,omtag.wav,1000,3940,approved
k1-1,2,omtag.wav,5000,8300,pending
