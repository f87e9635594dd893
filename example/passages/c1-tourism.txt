Level: C1

Tourism is often presented as a cure for economic decline. In practice, the benefits
seldom reach the residents who bear the burden of soaring rents and congested streets.
Traditional trades are gradually displaced by outlets catering exclusively to visitors,
eroding the very character that lured them there. Attempts to curb this trend invariably
provoke fierce resistance from vested interests.
