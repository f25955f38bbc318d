10115|Mill Lane|23         Bo (carrier)
10115|Mill Ln|23           Bo (carrier)
[17]0115|Mill Lane|?3      Bo (carrier)
10115|Mill Lane|2[38]      Hills (district), reread digit 2 of the house number
10115|Mill Lane|[17]7      North (district), reread digit 1 of the house number
10115||23                  Hills (district), reread the street
10115|Mi[l1][l1] L?ne|23   Bo (carrier)
10115|*ry Road|23          Cy (carrier)
10115|[MQ]*|23             Hills (district), reread the street
10115|[MQ]??????????|23    Hills (district), reread character 1 of the street
10[12]00||                 review (no common bin), reread character 3 of the code
10115|Mill Lane|4?         Cy (carrier)
10115|Mill Lane|4[05]      review (no valid reading)
10250||                    review (as planned)
