joint,inertia_kgm2,friction_nm,load_nm,rest_load_nm,continuous_nm,peak_nm,peak_deg_per_s,service_deg,service_reversals,thermal_s
neck,38,12,95,20,90,320,90,40000000,2000000,120
head,2.4,2,9,0,14,45,120,40000000,2000000,
jaw,0.06,0.4,1.5,0,2.5,8,240,30000000,3000000,
wings,11,6,30,0,45,150,140,60000000,2000000,
tail,3.5,3,0,0,12,36,120,40000000,2000000,
eyelids,0.00004,0.02,0,0,0.08,0.25,600,20000000,5000000,
