code,name,minimum_score,subjects
MED,Medicine and Surgery,70,English; Biology; Chemistry; Physics
PHM,Pharmacy,60,English; Chemistry; Biology|Agricultural Science
BCH,Biochemistry,,English; 2 of Biology|Chemistry|Physics
