like,subject,prefix,credits,titles
ENGL 101,English,ENG,3,English Composition I; College Composition; Composition and Rhetoric I
ENGL 102,English,ENG,3,Writing and Research; Academic Research Writing
ENGL 210,English,ENG,3,Survey of American Literature; Readings in American Literature
ENGL 220,English,ENG,3,Survey of British Literature; Readings in British Literature
ENGL 230,English,ENG,3,Masterpieces of World Literature; Survey of World Literature
ENGL 250,English,ENG,3,Creative Writing Workshop; Introduction to Creative Writing
COMM 110,English,SPC,3,Fundamentals of Public Speaking; Effective Public Speaking
MATH 110,Mathematics,MTH,3,Algebra and Functions; Algebra with Modeling
MATH 151,Mathematics,MTH,4,Analytic Calculus I; Differential Calculus
MATH 152,Mathematics,MTH,4,Analytic Calculus II; Integral Calculus II
MATH 220,Mathematics,MTH,3,Discrete Mathematical Structures; Elements of Discrete Mathematics
STAT 200,Mathematics,MTH,3,Elementary Statistics; Statistical Methods; Applied Statistics
BIOL 111,Life science,BIO,4,Principles of Biology I; Cellular Biology I
BIOL 112,Life science,BIO,4,Principles of Biology II; Organismal Biology II
BIOL 201,Life science,BIO,4,Human Anatomy & Physiology I
BIOL 202,Life science,BIO,4,Human Anatomy & Physiology II
BIOL 230,Life science,BIO,4,General Microbiology; Medical Microbiology
BIOL 140,Life science,BIO,3,Principles of Nutrition; Science of Human Nutrition
CHEM 121,Physical science,CHM,4,General Chemistry I; College Chemistry I
CHEM 122,Physical science,CHM,4,General Chemistry II; College Chemistry II
PHYS 131,Physical science,PHY,4,University Physics I; Engineering Physics I
PHYS 105,Physical science,PHY,3,Descriptive Astronomy; Introduction to Astronomy
CSCI 140,Computing,CIS,4,Programming Fundamentals I; Java Programming I
CSCI 141,Computing,CIS,4,Programming Fundamentals II; Java Programming II
CSCI 240,Computing,CIS,3,Data Structures and Algorithms; Applied Data Structures
CSCI 110,Computing,CIS,3,Business Information Systems; Computer Information Systems
ACCT 201,Business,BUS,3,Principles of Financial Accounting; Financial Accounting Concepts
ACCT 202,Business,BUS,3,Accounting for Managers; Management Accounting
MGMT 220,Business,BUS,3,Law for Business; Business Law and Ethics
MGMT 230,Business,BUS,3,Principles of Marketing; Marketing Essentials
ECON 201,Social science,ECO,3,Principles of Microeconomics; Microeconomic Analysis
ECON 202,Social science,ECO,3,Principles of Macroeconomics; Macroeconomic Analysis
PSYC 100,Social science,PSY,3,Introduction to Psychology; Psychological Science
PSYC 210,Social science,PSY,3,Human Lifespan Development; Development Across the Lifespan
PSYC 240,Social science,PSY,3,Survey of Mental Disorders; Mental Health and Disorders
PSYC 250,Social science,PSY,3,Behavioral Research Methods; Methods of Social Research
SOCI 100,Social science,SOC,3,Introduction to Sociology; Sociological Perspectives
POLS 110,Social science,POL,3,American National Government; American Government and Politics
HIST 101,Humanities,HIS,3,History of World Civilizations; Survey of World History
HIST 120,Humanities,HIS,3,History of the United States
PHIL 120,Humanities,PHI,3,Symbolic Logic; Logic and Reasoning
PHIL 210,Humanities,PHI,3,Introduction to Ethics; Ethics and Society
SPAN 101,Humanities,SPA,4,Beginning Spanish I; Elementary Spanish I
ARTS 100,Arts,ART,3,History of Western Art; Survey of Art History
ARTS 120,Arts,ART,3,Basic Drawing; Studio Drawing
MUSC 100,Arts,MUS,3,Appreciating Music; Music History and Appreciation
,Mathematics,MTH,3,Pre-College Arithmetic; Math Foundations
,English,ENG,3,Reading Skills; Academic Reading
,Arts,ART,3,Ceramics; Wheel Throwing
,Arts,ART,3,Digital Photography; Film Studies
,Humanities,HUM,3,Mythology; Comparative Religion
,Career skills,CAR,2,Student Success Seminar; First-Year Experience
,Career skills,CAR,3,Medical Terminology; Emergency Care
,Career skills,CAR,3,Welding; Automotive Systems
,Career skills,CAR,2,Personal Fitness; Lifetime Wellness
