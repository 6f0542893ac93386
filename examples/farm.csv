label,acidity,clay,phosphorus,depth
Sorriso-01,4.6,42,3.1,20
Sorriso-01,4.4,47,1.2,40
Sorriso-02,5.1,38,8.4,20
Sorriso-02,4.8,44,2.6,40
Cascavel-01,5.6,68,14.2,20
Cascavel-01,5.3,72,5.9,40
Cascavel-02,6.1,64,22.5,20
Barreiras-01,5.8,16,31,20
Barreiras-01,5.2,19,9.7,40
Barreiras-02,4.9,12,6.3,20
Uberaba-01,6.3,33,18.8,20
Uberaba-01,5.7,36,7.5,40
