user,time,used
ann,2027-01-04,8G
ann,2027-01-06,14G
ann,2027-01-07,7G
ann,2027-01-18,9G
bob,2027-01-04,9G
bob,2027-01-06,11G
bob,2027-01-10,11.5G
bob,2027-01-11,9.5G
bob,2027-01-12,11G
bob,2027-01-18,13G
cy,2027-01-04 09:30,4G
cy,2027-01-18,6G
