# Changes the routine that holds the journal thread's main loop.
replace kjournald
