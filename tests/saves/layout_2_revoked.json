{"zone":"brasilia","line":"active","invoices":{"feb":{"balance":{"total":10000,"payments":{"card":"failed"},"disputes":{}},"overdue_since":20878,"shows_hardship":false,"warnings":[],"promises":{"days":[]},"retries":{"made":0,"state":{"due":[20878,"declined"]}},"reminders":0,"is_closed":false},"mar":{"balance":{"total":10000,"payments":{"card":"failed"},"disputes":{}},"overdue_since":20879,"shows_hardship":false,"warnings":[],"promises":{"days":[]},"retries":{"made":0,"state":"barred"},"reminders":0,"is_closed":false},"apr":{"balance":{"total":10000,"payments":{"card":"failed"},"disputes":{}},"overdue_since":20880,"shows_hardship":false,"warnings":[],"promises":{"days":[]},"retries":{"made":0,"state":{"due":[20880,"declined"]}},"reminders":0,"is_closed":false}},"contacts":{"times":[]}}
