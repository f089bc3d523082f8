id,date,reply,course
