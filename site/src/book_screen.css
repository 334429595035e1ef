.day { width: auto }
