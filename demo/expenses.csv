employee,kind,amount,receipt,days_late,decision
Ben,travel,151.61,yes,19,approve
Ada,supplies,168.43,yes,7,approve
Eun,travel,393.14,yes,13,approve
Ada,travel,1122.22,yes,39,review
Femi,travel,128.71,yes,49,approve
Ben,meal,65.78,yes,70,reject
Ada,travel,804.73,no,65,reject
Dev,travel,608.01,yes,39,approve
Ada,meal,13.65,yes,35,approve
Femi,supplies,212.66,yes,25,approve
Ben,supplies,88.68,yes,41,approve
Ben,travel,148.56,yes,29,approve
Eun,meal,22.90,no,37,reject
Ada,travel,978.63,no,36,reject
Cleo,meal,47.38,yes,19,approve
Dev,meal,43.80,yes,56,approve
Cleo,supplies,182.85,yes,1,approve
Dev,meal,52.55,yes,37,approve
Dev,meal,59.72,yes,7,approve
Femi,meal,80.66,no,5,reject
Eun,meal,47.21,yes,67,reject
Dev,meal,66.29,yes,52,approve
Ben,supplies,137.50,yes,54,approve
Dev,meal,11.86,yes,31,approve
Ben,supplies,261.96,yes,6,approve
Cleo,meal,128.85,yes,5,review
Ada,supplies,69.59,no,21,reject
Femi,supplies,241.46,yes,53,approve
Femi,travel,479.23,yes,63,reject
Cleo,meal,13.43,no,16,reject
Cleo,meal,114.15,yes,59,review
Femi,supplies,278.82,yes,0,approve
Ben,meal,82.42,yes,50,review
Dev,meal,75.17,no,25,reject
Eun,travel,1147.25,yes,60,review
Dev,meal,17.64,yes,14,approve
Cleo,meal,13.05,yes,66,reject
Cleo,travel,1159.97,yes,69,review
Ben,travel,548.97,yes,51,approve
Ada,travel,721.36,yes,56,approve
Ben,travel,1302.21,yes,15,review
Ben,travel,1225.01,yes,19,review
Cleo,travel,762.27,no,21,reject
Ada,meal,67.35,yes,61,reject
Eun,meal,58.16,yes,29,approve
Femi,meal,90.56,yes,40,review
Dev,travel,1311.94,yes,56,review
Dev,supplies,49.07,yes,46,approve
Cleo,meal,60.87,yes,22,approve
Cleo,meal,78.27,yes,11,approve
Femi,meal,48.22,yes,22,approve
Ada,meal,71.92,yes,11,approve
Ada,meal,30.25,no,9,reject
Ada,meal,87.49,yes,28,review
Femi,travel,1195.06,yes,30,review
Femi,meal,45.78,yes,41,approve
Eun,supplies,270.51,yes,51,approve
Cleo,travel,618.10,yes,32,approve
Eun,supplies,210.44,yes,46,approve
Dev,meal,27.04,yes,44,approve
Cleo,meal,100.18,yes,61,reject
Ada,meal,120.73,yes,16,review
Ben,supplies,238.81,yes,70,reject
Eun,travel,33.79,yes,12,approve
Cleo,meal,22.86,yes,36,approve
Femi,meal,97.22,yes,16,review
Femi,meal,76.31,yes,70,reject
Dev,meal,34.24,yes,64,reject
Ben,meal,114.72,yes,50,review
Cleo,supplies,103.90,yes,54,approve
Cleo,meal,45.09,yes,10,approve
Eun,meal,36.31,yes,61,reject
Eun,meal,116.03,yes,48,review
Ben,meal,21.07,yes,45,approve
Femi,supplies,183.23,yes,27,approve
Femi,travel,1099.79,yes,43,review
Ada,meal,116.97,no,4,reject
Eun,supplies,296.33,yes,10,approve
Ada,supplies,159.59,yes,31,review
Ada,travel,1095.97,no,39,review
Eun,meal,16.72,yes,35,approve
Ada,meal,9.28,yes,27,approve
Femi,travel,1143.76,yes,49,review
Dev,meal,29.09,yes,8,approve
Eun,travel,787.31,yes,26,approve
Dev,travel,251.42,yes,55,approve
Cleo,travel,1060.05,yes,52,review
Eun,meal,39.23,yes,3,approve
Eun,travel,948.57,yes,40,approve
Ben,meal,93.52,no,32,reject
Femi,supplies,231.18,yes,1,approve
Ben,meal,19.41,yes,12,approve
Cleo,travel,1217.99,yes,19,review
Ada,meal,117.69,yes,23,review
Cleo,meal,80.43,yes,46,review
Ben,meal,100.16,yes,6,review
Femi,meal,90.13,yes,63,reject
Ben,meal,55.86,yes,63,reject
Cleo,supplies,225.16,yes,4,approve
Cleo,meal,44.19,yes,24,approve
Femi,travel,542.10,yes,14,approve
Ben,travel,265.58,yes,2,approve
Cleo,travel,1314.30,yes,5,review
Femi,supplies,55.81,no,59,reject
Ada,supplies,211.81,yes,53,approve
Cleo,travel,839.86,yes,10,approve
Femi,meal,30.09,yes,42,approve
Femi,meal,54.70,yes,17,approve
Ben,meal,81.83,yes,40,review
Cleo,meal,97.05,no,69,reject
Eun,travel,367.14,yes,68,approve
Cleo,meal,68.31,yes,9,approve
Eun,meal,128.51,yes,17,review
Ada,travel,1224.87,yes,6,review
Eun,meal,74.35,yes,7,approve
Cleo,meal,86.40,yes,67,reject
Ada,meal,43.12,yes,0,approve
Eun,travel,108.29,yes,10,approve
Ada,travel,284.78,yes,25,approve
Ben,meal,129.83,yes,0,review
Eun,supplies,26.93,yes,43,approve
Femi,meal,70.30,yes,7,approve
Dev,meal,116.77,no,66,reject
Cleo,travel,193.07,yes,9,approve
Ada,meal,13.27,yes,54,approve
Eun,travel,1349.36,yes,46,review
Ben,supplies,57.81,yes,69,review
Eun,meal,39.90,yes,57,approve
Ben,travel,231.41,no,40,reject
Eun,supplies,188.24,yes,21,approve
Ben,travel,895.26,yes,56,approve
Cleo,meal,71.57,yes,0,approve
Femi,meal,35.19,yes,50,approve
Femi,supplies,284.99,yes,64,reject
Ada,meal,30.53,yes,50,approve
Dev,meal,76.04,no,43,reject
Femi,meal,8.07,yes,48,approve
Dev,travel,1312.09,yes,11,review
Ada,supplies,121.17,yes,3,approve
Ada,meal,23.49,yes,44,approve
Dev,travel,566.66,yes,50,approve
Femi,meal,105.37,yes,48,review
Ada,supplies,135.05,yes,29,approve
Eun,meal,120.77,yes,42,review
Eun,meal,82.93,yes,29,review
Cleo,supplies,136.38,yes,15,approve
Ada,supplies,230.96,yes,35,approve
Cleo,travel,220.72,yes,61,reject
Ben,supplies,279.20,yes,44,approve
Ada,supplies,82.27,yes,23,approve
Eun,meal,111.20,yes,39,review
Ada,meal,102.10,yes,41,review
Eun,meal,41.41,yes,8,approve
Femi,meal,35.42,yes,8,approve
Ben,meal,31.94,no,65,reject
Ben,meal,69.14,yes,33,approve
Eun,meal,94.35,no,43,reject
Femi,meal,83.23,yes,7,review
Cleo,meal,115.03,yes,26,review
Ada,supplies,222.11,yes,10,approve
Femi,supplies,213.52,yes,48,approve
Ada,meal,25.61,yes,58,approve
Eun,supplies,257.73,yes,55,approve
Femi,travel,384.01,yes,50,approve
Cleo,travel,1101.54,yes,15,review
Ben,meal,92.41,yes,69,reject
Ben,meal,76.60,yes,9,approve
Ada,meal,69.66,yes,67,reject
Ben,meal,22.23,yes,51,approve
Cleo,meal,20.44,yes,20,approve
Eun,travel,1332.07,yes,62,review
Ben,meal,48.72,yes,26,approve
Eun,supplies,283.12,yes,21,approve
Eun,supplies,247.56,yes,41,approve
Femi,meal,106.28,yes,33,review
Femi,travel,1049.96,no,64,review
Femi,supplies,33.05,yes,69,reject
Cleo,meal,27.32,yes,22,approve
Dev,meal,12.02,yes,31,approve
Ben,meal,65.19,yes,38,approve
Cleo,supplies,68.45,yes,7,approve
Eun,meal,99.03,yes,67,reject
Cleo,meal,23.46,yes,51,approve
Cleo,meal,50.51,yes,3,approve
Ben,meal,65.52,no,21,reject
Dev,travel,519.63,yes,23,approve
Eun,meal,15.67,yes,4,approve
Femi,travel,877.84,yes,0,approve
Cleo,supplies,56.71,yes,3,approve
Dev,travel,781.55,no,9,reject
Cleo,supplies,57.94,yes,43,approve
Cleo,supplies,107.90,yes,22,approve
Cleo,meal,36.95,yes,63,reject
Cleo,supplies,270.21,yes,49,approve
Dev,supplies,176.36,no,60,reject
Cleo,travel,1226.05,yes,9,review
Eun,meal,44.08,yes,68,reject
Dev,travel,748.79,yes,42,approve
Eun,supplies,117.08,yes,44,approve
Ben,travel,840.95,no,53,reject
Cleo,supplies,155.37,yes,51,approve
Dev,travel,1108.34,yes,32,review
Ben,meal,66.43,yes,20,approve
Eun,meal,26.13,yes,46,approve
Ben,meal,80.57,yes,47,review
Cleo,travel,127.95,yes,13,approve
Dev,supplies,154.09,yes,23,approve
Femi,travel,577.28,no,16,reject
Cleo,supplies,192.70,yes,21,approve
Ben,supplies,63.51,yes,69,approve
Eun,meal,81.13,yes,64,reject
Cleo,supplies,277.46,yes,12,review
Cleo,meal,61.52,yes,26,approve
Eun,meal,72.80,yes,40,approve
Ben,meal,83.23,no,22,reject
Ben,meal,91.32,yes,34,review
Ben,meal,69.03,no,32,reject
Femi,travel,88.27,yes,56,approve
Ada,travel,100.30,yes,7,approve
Eun,supplies,237.75,yes,53,approve
Dev,supplies,102.29,yes,27,approve
Eun,meal,56.25,yes,45,approve
Ada,travel,214.10,yes,68,reject
Cleo,meal,115.06,yes,33,review
Eun,supplies,42.38,no,9,reject
Ben,supplies,174.48,yes,29,approve
Ben,meal,28.33,yes,33,approve
Ada,meal,59.83,no,36,reject
Dev,meal,16.59,yes,65,reject
Cleo,travel,1048.45,no,34,review
Dev,meal,97.22,yes,62,reject
Ben,travel,693.86,yes,30,approve
Dev,meal,75.10,yes,30,approve
Eun,meal,83.94,yes,50,review
Ada,travel,327.49,yes,19,approve
Ada,meal,60.00,yes,21,approve
Cleo,meal,11.86,yes,18,approve
Eun,meal,49.95,yes,48,approve
Ada,travel,535.70,yes,50,approve
Dev,meal,44.89,no,13,reject
Cleo,supplies,122.44,yes,24,approve
Femi,meal,111.45,yes,65,reject
Ada,travel,644.00,yes,65,reject
Ben,supplies,221.89,yes,55,approve
Ada,supplies,124.38,yes,3,approve
Ben,meal,109.26,yes,41,review
Eun,supplies,72.16,yes,69,reject
Ben,supplies,30.25,yes,31,approve
Ada,meal,40.87,yes,61,reject
Femi,meal,20.78,yes,54,approve
Femi,meal,33.48,yes,12,approve
Ben,travel,932.83,yes,58,reject
Eun,travel,1357.48,yes,22,review
Eun,supplies,192.43,yes,1,approve
Cleo,travel,1052.26,no,22,review
Ada,travel,339.42,yes,67,reject
Dev,meal,65.92,yes,52,approve
Eun,travel,148.73,yes,56,approve
Ben,meal,19.70,yes,32,approve
Cleo,meal,14.99,yes,0,approve
Cleo,supplies,152.50,yes,54,approve
Eun,meal,117.52,yes,19,review
Eun,travel,1313.23,no,63,review
Dev,supplies,241.24,yes,12,approve
Ben,travel,817.88,yes,46,approve
Dev,meal,72.42,yes,46,approve
Femi,meal,100.51,yes,48,review
Eun,meal,129.26,yes,49,review
Ben,meal,79.61,yes,6,approve
Femi,meal,70.33,yes,38,approve
Eun,supplies,288.21,yes,3,approve
Ben,travel,821.28,yes,61,reject
Ada,travel,364.53,no,6,reject
Eun,meal,76.78,yes,4,approve
Ben,travel,324.31,no,22,reject
Cleo,meal,79.13,yes,36,approve
Dev,supplies,84.22,yes,34,approve
Ada,meal,107.91,yes,43,review
Eun,meal,11.01,yes,19,approve
Cleo,travel,989.38,yes,69,reject
Ben,supplies,18.80,yes,24,approve
Femi,travel,362.52,no,7,reject
Femi,supplies,260.94,yes,1,approve
Cleo,meal,31.02,yes,5,approve
Eun,meal,46.51,yes,52,approve
Ada,supplies,117.52,yes,37,approve
Ben,meal,113.58,no,63,reject
Dev,supplies,208.94,yes,67,reject
Cleo,meal,52.73,yes,59,approve
Eun,meal,20.35,no,47,reject
Cleo,meal,88.65,yes,33,review
Cleo,travel,36.39,yes,64,reject
Ben,supplies,80.24,no,18,reject
Femi,meal,59.30,yes,16,approve
Ben,meal,117.22,yes,26,review
Ada,meal,9.51,yes,33,approve
Cleo,meal,119.94,yes,6,review
Femi,travel,106.81,yes,60,approve
Eun,travel,988.75,yes,61,reject
Ben,meal,37.39,yes,60,approve
