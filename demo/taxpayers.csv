name,tax,income
Nurse,income_tax,34000
Surgeon,income_tax,110000
