# Price, volume and mix

An HTTP service on Postgres that explains a change in gross profit.
