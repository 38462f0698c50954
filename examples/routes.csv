route,timer
northtel,12s
bluewave,12s
citylink,4s
satcom,4s
