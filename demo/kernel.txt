# The call graph of a payments server's kernel. A routine that's only named after `calls` is a leaf.
routine sys_read calls vfs_read
routine vfs_read calls ext4_read nfs_read tcp_recvmsg
  run 4us
routine ext4_read calls io_schedule
routine nfs_read calls rpc_wait
routine tcp_recvmsg calls sk_wait_data
routine sys_clone calls copy_process
routine sys_nanosleep
routine kthread calls kjournald
routine kjournald calls commit_transaction schedule
routine commit_transaction calls io_schedule
