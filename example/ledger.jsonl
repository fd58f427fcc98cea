{"type":"purchase","serial":"A100","listing":"ip13-128-c","cost":850}
{"type":"purchase","serial":"A101","listing":"ip13-128-b","cost":930}
{"type":"purchase","serial":"A102","listing":"ip13-128-a","cost":1020}
{"type":"purchase","serial":"A103","listing":"ip13-256-b","cost":1100}
{"type":"purchase","serial":"S200","listing":"s22-128-b","cost":700}
{"type":"sale","serial":"S200","at":"2027-01-08T14:05:00+01:00"}
{"type":"purchase","serial":"S201","listing":"s22-128-b","cost":860}
