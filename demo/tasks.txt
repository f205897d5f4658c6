task ledger
  repeat forever
    run 3ms
    call sys_read
      call vfs_read
        call ext4_read
          call io_schedule
            block 8ms

task card-gateway
  repeat forever
    call sys_read
      call vfs_read
        call tcp_recvmsg
          call sk_wait_data
            sleep 5m

task cron
  repeat forever
    call sys_nanosleep
      sleep 20s
    call sys_clone
      call copy_process
        fork backup
          unwind
          call sys_read
            call vfs_read
              call nfs_read
                call rpc_wait
                  block 32s

task journal
  call kthread
    call kjournald
      repeat forever
        call schedule
          sleep 5s
        call commit_transaction
          call io_schedule
            block 40ms
