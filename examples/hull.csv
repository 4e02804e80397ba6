hole,length_m,bore_mm,sim_pressure_pa,sim_blocked_percent
stem,3.0,0.8,1980,
bulb,3.2,0.8,1240,
shoulder,3.8,0.8,-610,60
bilge-1,4.4,0.8,-180,
bilge-2,4.6,0.8,-180,
keel-1,5.0,0.8,-95,100
keel-2,5.5,0.8,0,
skeg,6.0,0.8,310,
