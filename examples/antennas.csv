station,antenna
Svalbard,SG-1
Svalbard,SG-2
Svalbard,SG-3
Kiruna,KI-1
Kiruna,KI-2
Troll,West
Troll,East
Fairbanks,FA-1
Fairbanks,FA-2
