stet 55

limits demo/main.stet
  may read $1
