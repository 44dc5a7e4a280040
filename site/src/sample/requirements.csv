major,requirement,needs,courses
All majors,Composition,1,ENGL 101
All majors,Advanced writing,1,ENGL 102; ENGL 250
All majors,Speaking,1,COMM 110
All majors,Quantitative reasoning,1,MATH 110; MATH 151; STAT 200; PHIL 120
All majors,Natural science,1,BIOL 111; BIOL 140; CHEM 121; PHYS 105; PHYS 131
All majors,Humanities,2,HIST 101; HIST 120; PHIL 210; ENGL 230; SPAN 101
All majors,Social science,2,PSYC 100; SOCI 100; POLS 110; ECON 201
All majors,Fine arts,1,ARTS 100; ARTS 120; MUSC 100; ENGL 250
Biology,Biology I,1,BIOL 111
Biology,Biology II,1,BIOL 112
Biology,Chemistry I,1,CHEM 121
Biology,Chemistry II,1,CHEM 122
Biology,Physics,1,PHYS 131
Biology,Calculus or statistics,1,MATH 151; STAT 200
Biology,Upper biology,1,BIOL 201; BIOL 230
Biology,Free electives,9,ELECTIVE
Business,Financial accounting,1,ACCT 201
Business,Managerial accounting,1,ACCT 202
Business,Microeconomics,1,ECON 201
Business,Macroeconomics,1,ECON 202
Business,Statistics,1,STAT 200
Business,Business core,2,MGMT 220; MGMT 230; CSCI 110
Business,Free electives,9,ELECTIVE
Computer Science,Programming I,1,CSCI 140
Computer Science,Programming II,1,CSCI 141
Computer Science,Data structures,1,CSCI 240
Computer Science,Calculus I,1,MATH 151
Computer Science,Calculus II,1,MATH 152
Computer Science,Formal reasoning,1,MATH 220; PHIL 120
Computer Science,Lab science,1,PHYS 131; CHEM 121
Computer Science,Free electives,6,ELECTIVE
English,American literature,1,ENGL 210
English,British literature,1,ENGL 220
English,Literature or craft,1,ENGL 230; ENGL 250
English,Second language,1,SPAN 101
English,History,1,HIST 101; HIST 120; ARTS 100
English,Free electives,18,ELECTIVE
Nursing,Anatomy I,1,BIOL 201
Nursing,Anatomy II,1,BIOL 202
Nursing,Microbiology,1,BIOL 230
Nursing,Nutrition,1,BIOL 140
Nursing,Chemistry,1,CHEM 121
Nursing,Statistics,1,STAT 200
Nursing,Human development,1,PSYC 210
Nursing,Free electives,3,ELECTIVE
Psychology,General psychology,1,PSYC 100
Psychology,Research methods,1,PSYC 250
Psychology,Statistics,1,STAT 200
Psychology,Psychology breadth,2,PSYC 210; PSYC 240; SOCI 100
Psychology,Biology,1,BIOL 111; BIOL 201
Psychology,Free electives,15,ELECTIVE
