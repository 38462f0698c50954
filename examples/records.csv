route,delay
citylink,2.71s
northtel,2.62s
northtel,3.54s
bluewave,1.78s
northtel,2.73s
northtel,3.53s
citylink,3.51s
northtel,1.40s
bluewave,2.17s
northtel,1.84s
northtel,4.92s
northtel,2.89s
northtel,3.63s
bluewave,3.29s
northtel,1.52s
northtel,2.23s
northtel,2.14s
northtel,1.30s
northtel,rejected 0.28s
northtel,2.96s
citylink,timeout 4s
northtel,timeout 12s
bluewave,3.87s
citylink,2.39s
bluewave,2.58s
northtel,1.08s
northtel,1.42s
bluewave,2.00s
northtel,2.10s
citylink,timeout 4s
northtel,3.00s
bluewave,2.06s
citylink,3.16s
citylink,3.71s
northtel,2.21s
northtel,2.83s
northtel,1.70s
bluewave,4.47s
bluewave,1.83s
northtel,3.48s
bluewave,2.55s
northtel,2.60s
northtel,2.29s
citylink,3.00s
northtel,rejected 0.35s
northtel,3.44s
northtel,1.94s
bluewave,3.54s
northtel,timeout 12s
bluewave,timeout 12s
satcom,failed
northtel,rejected 0.22s
citylink,2.25s
bluewave,1.19s
northtel,2.64s
northtel,2.81s
citylink,3.02s
citylink,3.59s
northtel,1.87s
northtel,3.07s
northtel,2.42s
bluewave,rejected 0.31s
northtel,3.19s
northtel,2.74s
northtel,2.41s
northtel,3.46s
northtel,1.17s
northtel,1.05s
northtel,timeout 2.5s
northtel,1.41s
citylink,3.51s
bluewave,1.45s
northtel,rejected 0.41s
northtel,1.16s
northtel,1.11s
northtel,1.50s
bluewave,3.08s
northtel,2.51s
bluewave,4.65s
northtel,failed
northtel,1.50s
northtel,2.54s
northtel,2.44s
citylink,2.20s
northtel,2.52s
bluewave,3.88s
northtel,2.29s
northtel,rejected 0.28s
northtel,2.93s
northtel,1.82s
citylink,3.36s
northtel,1.42s
bluewave,3.31s
northtel,2.00s
northtel,1.27s
northtel,timeout 12s
citylink,2.72s
northtel,1.58s
bluewave,3.40s
bluewave,3.33s
satcom,3.33s
northtel,2.21s
northtel,2.38s
northtel,1.62s
northtel,2.78s
northtel,2.55s
satcom,2.01s
bluewave,timeout 12s
northtel,2.99s
northtel,rejected 0.35s
citylink,3.40s
bluewave,4.33s
northtel,2.82s
northtel,timeout 12s
bluewave,2.84s
northtel,1.91s
northtel,1.80s
bluewave,2.33s
bluewave,2.45s
northtel,1.14s
bluewave,3.25s
citylink,2.95s
bluewave,timeout 3s
citylink,2.19s
citylink,timeout 4s
northtel,3.69s
bluewave,3.85s
citylink,timeout 4s
bluewave,2.84s
bluewave,2.96s
citylink,2.27s
citylink,timeout 4s
citylink,2.11s
citylink,timeout 4s
northtel,rejected 0.22s
northtel,2.64s
northtel,2.60s
bluewave,1.98s
northtel,2.81s
northtel,2.09s
bluewave,2.01s
bluewave,1.59s
northtel,1.81s
citylink,2.49s
northtel,2.92s
northtel,1.58s
northtel,1.81s
bluewave,1.44s
northtel,3.19s
bluewave,failed
northtel,1.95s
citylink,timeout 4s
citylink,3.05s
northtel,2.38s
northtel,2.31s
northtel,1.86s
northtel,0.87s
bluewave,timeout 12s
citylink,3.79s
northtel,2.35s
bluewave,3.41s
northtel,2.07s
northtel,2.29s
bluewave,2.13s
bluewave,2.75s
northtel,timeout 2.5s
bluewave,2.45s
northtel,2.80s
bluewave,4.31s
northtel,1.47s
northtel,1.67s
northtel,1.59s
citylink,3.80s
northtel,1.50s
northtel,1.97s
bluewave,rejected 0.31s
northtel,1.86s
satcom,2.75s
bluewave,timeout 12s
northtel,3.32s
bluewave,2.15s
bluewave,4.45s
northtel,2.02s
northtel,1.10s
northtel,1.92s
northtel,2.56s
bluewave,3.58s
northtel,2.37s
satcom,2.97s
bluewave,timeout 3s
citylink,2.48s
citylink,3.19s
bluewave,1.92s
northtel,2.34s
bluewave,failed
northtel,rejected 0.41s
northtel,2.27s
northtel,1.26s
northtel,failed
bluewave,timeout 12s
northtel,1.26s
northtel,2.34s
northtel,2.83s
northtel,2.29s
northtel,3.43s
bluewave,3.15s
bluewave,rejected 0.31s
bluewave,4.91s
citylink,3.44s
citylink,2.87s
bluewave,timeout 12s
bluewave,timeout 3s
citylink,3.90s
northtel,3.02s
citylink,3.73s
citylink,timeout 4s
citylink,3.17s
bluewave,2.00s
satcom,3.36s
citylink,3.43s
bluewave,2.61s
northtel,2.28s
bluewave,2.63s
citylink,timeout 4s
bluewave,failed
citylink,3.00s
