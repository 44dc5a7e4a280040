course,title,subject
ACCT 201,Financial Accounting,Business
ACCT 202,Managerial Accounting,Business
ARTS 100,Art History,Arts
ARTS 120,Drawing,Arts
BIOL 111,Biology I,Life science
BIOL 112,Biology II,Life science
BIOL 140,Human Nutrition,Life science
BIOL 201,Anatomy and Physiology I,Life science
BIOL 202,Anatomy and Physiology II,Life science
BIOL 230,Microbiology,Life science
CHEM 121,Chemistry I,Physical science
CHEM 122,Chemistry II,Physical science
COMM 110,Public Speaking,English
CSCI 110,Information Systems,Computing
CSCI 140,Programming I,Computing
CSCI 141,Programming II,Computing
CSCI 240,Data Structures,Computing
ECON 201,Microeconomics,Social science
ECON 202,Macroeconomics,Social science
ENGL 101,Composition I,English
ENGL 102,Research Writing,English
ENGL 210,American Literature,English
ENGL 220,British Literature,English
ENGL 230,World Literature,English
ENGL 250,Creative Writing,English
HIST 101,World History,Humanities
HIST 120,United States History,Humanities
MATH 110,College Algebra,Mathematics
MATH 151,Calculus I,Mathematics
MATH 152,Calculus II,Mathematics
MATH 220,Discrete Mathematics,Mathematics
MGMT 220,Business Law,Business
MGMT 230,Marketing,Business
MUSC 100,Music Appreciation,Arts
PHIL 120,Logic,Humanities
PHIL 210,Ethics,Humanities
PHYS 105,Astronomy,Physical science
PHYS 131,Physics I,Physical science
POLS 110,American Government,Social science
PSYC 100,General Psychology,Social science
PSYC 210,Lifespan Development,Social science
PSYC 240,Mental Disorders,Social science
PSYC 250,Research Methods,Social science
SOCI 100,Sociology,Social science
SPAN 101,Spanish I,Humanities
STAT 200,Statistics,Mathematics
