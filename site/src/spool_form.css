.spool-form { width: min(22rem, 100% - 1.5rem) }
