{"stet_version":2,"title":"Unbalanced Michelson","bench":{"parts":{"LD1":{"kind":"laser","hole":{"column":5,"row":9},"facing":"east","foot":"west"},"BS1":{"kind":"splitter","hole":{"column":11,"row":9},"facing":"west","foot":"east"},"MR1":{"kind":{"mirror":false},"hole":{"column":11,"row":3},"facing":"south","foot":"north"},"GL1":{"kind":{"glass":{"material":"bk7","thickness":20000}},"hole":{"column":11,"row":6},"facing":"south","foot":"north"},"ST1":{"kind":{"stage":{"load":"flat","travel":"medium","position":25000}},"hole":{"column":23,"row":9},"facing":"west","foot":"east"},"PD1":{"kind":"detector","hole":{"column":11,"row":15},"facing":"north","foot":"south"}}},"light":{"wavelength":"nm850","diameter":3000,"timing":"group","surroundings":"air"},"pair":{"a":{"reflects_off":[{"splitter":"BS1","passes":0}]},"b":{"reflects_off":[{"splitter":"BS1","passes":1}]}},"target":{"amount":300.000,"unit":"mm"}}