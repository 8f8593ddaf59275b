# Consistent Recovery Set Vault

An HTTP backup vault that finds the newest combination of system backups that agree with one another about the messages they have exchanged.
