lead 2
pace 2
123
456
