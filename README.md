# Sheets Shared Among Hotels

An HTTP service, on Postgres, that follows untagged linen between hotels and their shared laundry.
