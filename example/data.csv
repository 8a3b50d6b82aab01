town,product,price,sale ends,url
Ely,Sofas,£299,31 March,https://alder.example/sofas
Bury St Edmunds,Oak dining tables,"£1,099",31 March,https://alder.example/tables
Diss,Beds,£199,,https://alder.example/beds
東京,Oak dining tables,"¥98,000",31 March,https://alder.example/tables
