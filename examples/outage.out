DUE               JOB      POLICY  FATE        COMMITTED            BY
2027-03-01 02:00  backup   latest  fired       2027-03-01 02:00:04  bo
2027-03-01 02:00  billing  all     fired       2027-03-01 02:00:04  bo
2027-03-01 02:00  digest   skip    fired       2027-03-01 02:00:04  bo
2027-03-02 02:00  backup   latest  skipped     2027-03-04 09:30:16  ada
2027-03-02 02:00  billing  all     fired late  2027-03-04 09:30:16  ada
2027-03-02 02:00  digest   skip    skipped     2027-03-04 09:30:16  ada
2027-03-03 02:00  backup   latest  skipped     2027-03-04 09:30:16  ada
2027-03-03 02:00  billing  all     fired late  2027-03-04 09:30:16  ada
2027-03-03 02:00  digest   skip    skipped     2027-03-04 09:30:16  ada
2027-03-04 02:00  backup   latest  fired late  2027-03-04 09:30:16  ada
2027-03-04 02:00  billing  all     fired late  2027-03-04 09:30:16  ada
2027-03-04 02:00  digest   all     fired late  2027-03-04 09:30:16  ada
2027-03-05 02:00  backup   latest  fired       2027-03-05 02:00:02  cy
2027-03-05 02:00  billing  all     fired       2027-03-05 02:00:02  cy
2027-03-05 02:00  digest   all     fired       2027-03-05 02:00:02  cy

15 due times: 6 fired, 5 fired late, 4 skipped, 0 pending
