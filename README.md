# Applicant experience screening

An HTTP service on Postgres that works out months of experience per skill from dated work histories,
and separates qualified applicants from those who narrowly fall short.
