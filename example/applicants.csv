id,name,score,tie_break,categories,subjects,choices
U01,Adaeze Okafor,88.5,341,,English; Biology; Chemistry; Physics,MED; PHM
U02,Babatunde Adeyemi,84.25,322,,English; Biology; Chemistry; Physics,MED; PHM; BCH
U03,Chiamaka Eze,79,305,,English; Biology; Chemistry,MED; PHM; BCH
U04,Folake Ogunleye,76.5,298,catchment,English; Biology; Chemistry; Physics,MED; BCH
U05,Emeka Nwosu,72,281,,English; Chemistry; Physics,BCH
U06,Hauwa Abubakar,66.75,260,elds,English; Chemistry; Agricultural Science,PHM
U07,Ibrahim Musa,64,255,elds,English; Biology; Chemistry,MED; PHM; BCH
U08,Tamuno Briggs,64,249,,English; Biology; Physics,BCH
