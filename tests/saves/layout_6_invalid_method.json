{"zone":"brasilia","line":"active","invoices":{"retried":{"balance":{"total":10000,"payments":{"card":"failed","retried/retry-1":"failed"},"disputes":{}},"overdue_since":20878,"shows_hardship":true,"warnings":[],"promises":{"days":[]},"retries":{"made":1,"state":"barred"},"called_off":[],"reminders":0,"is_closed":false},"dropped":{"balance":{"total":10000,"payments":{"card":"failed","dropped/retry-1":"dropped"},"disputes":{}},"overdue_since":20878,"shows_hardship":true,"warnings":[],"promises":{"days":[]},"retries":{"made":0,"state":"barred"},"called_off":[],"reminders":0,"is_closed":false},"unpaid":{"balance":{"total":10000,"payments":{"boleto":"unpaid"},"disputes":{}},"overdue_since":20885,"shows_hardship":true,"warnings":[],"promises":{"days":[]},"retries":{"made":0,"state":"barred"},"called_off":[],"reminders":0,"is_closed":false},"bounced":{"balance":{"total":10000,"payments":{"boleto":"failed"},"disputes":{}},"overdue_since":20885,"shows_hardship":true,"warnings":[],"promises":{"days":[]},"retries":{"made":0,"state":"barred"},"called_off":[],"reminders":0,"is_closed":false},"short":{"balance":{"total":10000,"payments":{"card":"failed"},"disputes":{}},"overdue_since":20885,"shows_hardship":true,"warnings":[],"promises":{"days":[]},"retries":{"made":0,"state":"barred"},"called_off":[],"reminders":0,"is_closed":false},"declined":{"balance":{"total":10000,"payments":{"card":"failed"},"disputes":{}},"overdue_since":20885,"shows_hardship":false,"warnings":[],"promises":{"days":[]},"retries":{"made":0,"state":"barred"},"called_off":[],"reminders":0,"is_closed":false},"expired":{"balance":{"total":10000,"payments":{"boleto":"unpaid","card":"failed"},"disputes":{}},"overdue_since":20885,"shows_hardship":true,"warnings":[],"promises":{"days":[]},"retries":{"made":0,"state":"barred"},"called_off":[],"reminders":0,"is_closed":false},"later":{"balance":{"total":10000,"payments":{"card":"failed"},"disputes":{}},"overdue_since":20885,"shows_hardship":true,"warnings":[],"promises":{"days":[]},"retries":{"made":0,"state":{"due":[20885,"insufficient_funds"]}},"called_off":[],"reminders":0,"is_closed":false}},"contacts":{"times":[]},"final_failures":[{"invoice":"expired","payment":"card","reason":"invalid_method"}],"agreements":{"by_id":{}}}
