course,category,places
MED,merit,1
MED,catchment,1
PHM,merit,1
PHM,elds,1
BCH,merit,2
