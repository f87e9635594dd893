Level: B2

Working from home has changed the way many companies operate. Employees generally
appreciate the flexibility, and few of them miss commuting. Managers, on the other hand,
worry that younger staff are missing the informal training that an office provides. As a
result, many {organisations|organizations} have settled on a compromise, requiring
attendance only when a project depends on close cooperation.
