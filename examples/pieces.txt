10115|Mill Lane|23
10115|Mill Ln|23
[17]0115|Mill Lane|?3
10115|Mill Lane|2[38]
10115|Mill Lane|[17]7
10115||23
10115|Mi[l1][l1] L?ne|23
10115|*ry Road|23
10115|[MQ]*|23
10115|[MQ]??????????|23
10[12]00||
10115|Mill Lane|4?
10115|Mill Lane|4[05]
10250||
