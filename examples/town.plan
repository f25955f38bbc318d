# A small town with two districts.
format 99999

district North
district Hills in North
district South
carrier Ann in North
carrier Bo in Hills
carrier Cy in Hills
carrier Dee in South

route 10100-10114 to Ann
route 10115 street "Mill Lane" houses 1-99 odd to Bo
route 10115 street "Mill Lane" houses 2-98 even to Cy
route 10115 street "Quarry Road" to Cy
route 10200-10299 to Dee

# Exceptions: the school takes its mail from Ann, the forties were pulled down, and the army post
# is sorted by hand.
route 10115 street "Mill Lane" houses 17 priority 1 to Ann
route 10115 street "Mill Lane" houses 40-49 priority 1 to nowhere
route 10250 priority 1 to review

# People often shorten this one.
alias "Mill Ln" for "Mill Lane"
