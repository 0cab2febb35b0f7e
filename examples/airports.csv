city,airports,zone,time_zone,latitude,longitude
New York,JFK EWR LGA,North America,America/New_York,40.71,-74.01
Boston,BOS,North America,America/New_York,42.36,-71.06
Washington,IAD DCA BWI,North America,America/New_York,38.91,-77.04
Miami,MIA,North America,America/New_York,25.76,-80.19
Chicago,ORD MDW,North America,America/Chicago,41.88,-87.63
Los Angeles,LAX,North America,America/Los_Angeles,34.05,-118.24
San Francisco,SFO,North America,America/Los_Angeles,37.77,-122.42
Toronto,YYZ YTZ,North America,America/Toronto,43.65,-79.38
Honolulu,HNL,Hawaii,Pacific/Honolulu,21.31,-157.86
São Paulo,GRU CGH,South America,America/Sao_Paulo,-23.55,-46.63
Buenos Aires,EZE AEP,South America,America/Argentina/Buenos_Aires,-34.60,-58.38
London,LHR LGW LCY STN,Europe,Europe/London,51.51,-0.13
Paris,CDG ORY,Europe,Europe/Paris,48.86,2.35
Frankfurt,FRA,Europe,Europe/Berlin,50.11,8.68
Madrid,MAD,Europe,Europe/Madrid,40.42,-3.70
Rome,FCO CIA,Europe,Europe/Rome,41.90,12.50
Athens,ATH,Europe,Europe/Athens,37.98,23.73
Istanbul,IST SAW,Europe,Europe/Istanbul,41.01,28.98
Dubai,DXB DWC,Middle East,Asia/Dubai,25.20,55.27
Doha,DOH,Middle East,Asia/Qatar,25.29,51.53
Johannesburg,JNB,Africa,Africa/Johannesburg,-26.20,28.05
Delhi,DEL,Asia,Asia/Kolkata,28.61,77.21
Singapore,SIN,Asia,Asia/Singapore,1.35,103.82
Hong Kong,HKG,Asia,Asia/Hong_Kong,22.32,114.17
Tokyo,HND NRT,Asia,Asia/Tokyo,35.68,139.69
Osaka,KIX ITM,Asia,Asia/Tokyo,34.69,135.50
Sydney,SYD,South Pacific,Australia/Sydney,-33.87,151.21
Auckland,AKL,South Pacific,Pacific/Auckland,-36.85,174.76
