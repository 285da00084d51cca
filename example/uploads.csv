file,sender,received,pieces,members
essay/ann.txt,ann@school.example,2027-01-04 09:12,page1;page2,
essay/ann page 1.txt,ann@school.example,2027-01-05 16:40,,
essay/ann page 2.txt,ann@school.example,2027-01-06 08:05,,
essay/bob page 1.txt,bob@school.example,2027-01-05 11:30,,
lab/report.txt,ann@school.example,2027-01-06 20:15,,ann;bob
lab/data.txt,bob@school.example,2027-01-07 07:45,,ann;bob
