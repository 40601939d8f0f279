.fix-form { gap: 0.6rem }
