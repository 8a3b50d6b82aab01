town,product,price,sale ends
Ely,Sofas,£299,31 March
Bury St Edmunds,Oak dining tables,"£1,099",31 March
Diss,Beds,£199,
東京,Oak dining tables,"¥98,000",31 March
