subject
Agricultural Science
Biology
Chemistry
English
Mathematics
Physics
