# Adds a missing bounds check to every read.
replace vfs_read calls check_bounds
  call check_bounds
    run 1us
  run 4us
