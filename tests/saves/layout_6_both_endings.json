{"zone":"brasilia","line":"active","invoices":{"jan":{"balance":{"total":10000,"payments":{"card":"failed"},"disputes":{}},"overdue_since":20878,"shows_hardship":false,"warnings":[],"promises":{"days":[]},"retries":{"made":0,"state":"barred"},"called_off":[],"reminders":0,"is_closed":false},"feb":{"balance":{"total":10000,"payments":{"card":"failed"},"disputes":{}},"overdue_since":20879,"shows_hardship":false,"warnings":[],"promises":{"days":[]},"retries":{"made":0,"state":"barred"},"called_off":[],"reminders":0,"is_closed":false},"mar":{"balance":{"total":10000,"payments":{"card":"failed"},"disputes":{}},"overdue_since":20880,"shows_hardship":false,"warnings":[],"promises":{"days":[]},"retries":{"made":0,"state":{"due":[20880,"declined"]}},"called_off":[],"reminders":0,"is_closed":false}},"contacts":{"times":[]},"final_failures":[{"invoice":"jan","payment":"card","reason":"authorization_revoked"},{"invoice":"feb","payment":"card","reason":"invalid_method"}],"agreements":{"by_id":{}}}
