{"name":"Marian Okafor","currency":"dollar","assets":[{"id":1,"name":"Apartment, net of sale costs","amount":186000.00},{"id":2,"name":"Savings","amount":41250.37},{"id":3,"name":"Sponsorship balance","amount":8914.20},{"id":4,"name":"Domains and build servers","amount":3835.43}],"classes":[{"id":5,"name":"Funeral and fees","kind":"debts","entries":[{"id":6,"name":"Funeral home","amount":8400.00},{"id":7,"name":"Probate and legal fees","amount":5600.00}]},{"id":8,"name":"Taxes","kind":"debts","entries":[{"id":9,"name":"Final income tax","amount":11730.50}]},{"id":10,"name":"Other debts","kind":"debts","entries":[{"id":11,"name":"Hospital","amount":21480.00},{"id":12,"name":"Credit card","amount":4112.86},{"id":13,"name":"Cloud hosting","amount":1676.62}]},{"id":14,"name":"Gifts in the will","kind":"gifts","entries":[{"id":15,"name":"Open Parser Foundation","amount":40000.00},{"id":16,"name":"Co-maintainer Priya","amount":20000.00},{"id":17,"name":"Library code club","amount":7000.00}]}],"family":[{"id":18,"name":"Ada","is_living":true,"children":[{"id":19,"name":"Eli","is_living":true,"children":[]}]},{"id":20,"name":"Ben","is_living":false,"children":[{"id":21,"name":"Farah","is_living":true,"children":[]}]},{"id":22,"name":"Cora","is_living":false,"children":[{"id":23,"name":"Gus","is_living":true,"children":[]},{"id":24,"name":"Hana","is_living":true,"children":[]},{"id":25,"name":"Ivo","is_living":false,"children":[{"id":26,"name":"Jun","is_living":true,"children":[]},{"id":27,"name":"Kit","is_living":true,"children":[]}]}]},{"id":28,"name":"Dev","is_living":false,"children":[]}]}
