# Sound System Street

An all-night contest between sound system crews, played over a plain line-by-line TCP client.
