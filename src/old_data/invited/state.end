
373579130 10255 15 2 5384
