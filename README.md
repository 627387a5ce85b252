# Notice Before Destructive Steps

An HTTP service on Postgres that runs runbooks, and gives on-call staff notice before each
destructive step.
