trolley_height_cm,shelf_clearance_cm,bucket_height_cm,buckets_per_shelf,trolley_deposit,shelf_deposit,bucket_deposit
220,10,30,9,150.00,12.50,2.30
